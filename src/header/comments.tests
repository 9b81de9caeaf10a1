fn removed_from(value: Str) -> Text { remove(value).utf8_lossy() }

test removed_from {
  "a(b)c"     => "a c"
  "a(b(c)d)e" => "a e"
  `a(b\)c)d`  => "a d"
  `a(b\\)c`   => "a c"
  "a(b(c)d"   => "a b d"
  "a)b"       => "a)b"
}
