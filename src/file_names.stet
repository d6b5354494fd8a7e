// Names the results of an entry. Those of NAME.map are NAME.report.txt and NAME.clean.map.

const report_ending = ".report.txt"

// Returns NAME. An extension other than `map`, in either case, is part of it.
pub fn stem_of(file_name: Str) -> Str {
  (stem, extension) = file_name.cut_last('.')
  if extension is some(letters) and letters.equals_no_case_ascii("map") { stem } else { file_name }
}

pub fn clean_map_name_of(file_name: Str) -> Text { "{stem_of(file_name)}.clean.map" }

pub fn report_name_of(file_name: Str) -> Text { "{stem_of(file_name)}{report_ending}" }

// Returns NAME, if the file is named as a report is.
pub fn stem_of_report(file_name: Str) -> Str? { file_name.strip_suffix(report_ending) }
