{
"classname" "worldspawn"
// brush 0: a floor, with a lid far above it that cuts nothing off
{
( 0 0 0 ) ( 0 1 0 ) ( 0 0 1 ) stone 0 0 0 1 1
( 256 0 0 ) ( 256 0 1 ) ( 256 1 0 ) stone 0 0 0 1 1
( 0 0 0 ) ( 0 0 1 ) ( 1 0 0 ) stone 0 0 0 1 1
( 0 256 0 ) ( 1 256 0 ) ( 0 256 1 ) stone 0 0 0 1 1
( 0 0 -64 ) ( 1 0 -64 ) ( 0 1 -64 ) stone 0 0 0 1 1
( 0 0 0 ) ( 0 1 0 ) ( 1 0 0 ) stone 0 0 0 1 1
( 0 0 512 ) ( 0 1 512 ) ( 1 0 512 ) sky 0 0 0 1 1
}
// brush 1: a ramp that rises 1 in 3, and is cut off after 64
{
( 64 0 0 ) ( 64 0 1 ) ( 64 1 0 ) wood 0 0 0 1 1
( 0 0 0 ) ( 0 0 1 ) ( 1 0 0 ) wood 0 0 0 1 1
( 0 32 0 ) ( 1 32 0 ) ( 0 32 1 ) wood 0 0 0 1 1
( 0 0 0 ) ( 1 0 0 ) ( 0 1 0 ) wood 0 0 0 1 1
( 0 0 0 ) ( 0 1 0 ) ( 3 0 1 ) wood 0 0 0 1 1
}
// brush 2: the same ramp, by other points
{
( 0 0 0 ) ( 0 32 0 ) ( 96 0 32 ) wood 0 0 0 1 1
( 64 0 0 ) ( 64 0 16 ) ( 64 32 0 ) wood 0 0 0 1 1
( 0 0 0 ) ( 0 0 16 ) ( 64 0 0 ) wood 0 0 0 1 1
( 0 32 0 ) ( 64 32 0 ) ( 0 32 16 ) wood 0 0 0 1 1
( 0 0 0 ) ( 64 0 0 ) ( 0 32 0 ) wood 0 0 0 1 1
}
// brush 3: a stone that's lost in the floor
{
( 16 0 0 ) ( 16 1 0 ) ( 16 0 1 ) stone 0 0 0 1 1
( 0 16 0 ) ( 0 16 1 ) ( 1 16 0 ) stone 0 0 0 1 1
( 0 0 -32 ) ( 1 0 -32 ) ( 0 1 -32 ) stone 0 0 0 1 1
( 16 16 -16 ) ( 16 32 -32 ) ( 32 16 -32 ) stone 0 0 0 1 1
}
// brush 4: a post with no top
{
( 128 0 0 ) ( 128 1 0 ) ( 128 0 1 ) wood 0 0 0 1 1
( 144 0 0 ) ( 144 0 1 ) ( 144 1 0 ) wood 0 0 0 1 1
( 0 128 0 ) ( 0 128 1 ) ( 1 128 0 ) wood 0 0 0 1 1
( 0 144 0 ) ( 1 144 0 ) ( 0 144 1 ) wood 0 0 0 1 1
( 0 0 0 ) ( 1 0 0 ) ( 0 1 0 ) wood 0 0 0 1 1
}
}
