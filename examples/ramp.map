{
"classname" "worldspawn"
{
( 64 0 0 ) ( 64 0 1 ) ( 64 1 0 ) wood 0 0 0 1 1
( 0 0 0 ) ( 0 0 1 ) ( 1 0 0 ) wood 0 0 0 1 1
( 0 32 0 ) ( 1 32 0 ) ( 0 32 1 ) wood 0 0 0 1 1
( 0 0 0 ) ( 1 0 0 ) ( 0 1 0 ) wood 0 0 0 1 1
( 0 0 0 ) ( 0 1 0 ) ( 3 0 1 ) wood 0 0 0 1 1
}
{
( 64 0 0 ) ( 64 1 0 ) ( 64 0 1 ) stone 0 0 0 1 1
( 128 0 0 ) ( 128 0 1 ) ( 128 1 0 ) stone 0 0 0 1 1
( 0 0 0 ) ( 0 0 1 ) ( 1 0 0 ) stone 0 0 0 1 1
( 0 32 0 ) ( 1 32 0 ) ( 0 32 1 ) stone 0 0 0 1 1
( 0 0 0 ) ( 1 0 0 ) ( 0 1 0 ) stone 0 0 0 1 1
( 0 0 21 ) ( 0 1 21 ) ( 1 0 21 ) stone 0 0 0 1 1
}
}
