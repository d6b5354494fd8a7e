"""Times the built program, for the scripts."""
import resource


def seconds_used():
    """Counts the processor's time, which a busy machine changes less than the clock's."""
    usage = resource.getrusage(resource.RUSAGE_CHILDREN)
    return usage.ru_utime + usage.ru_stime
