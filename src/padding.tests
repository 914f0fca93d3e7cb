test remove {
  " a b ,\u{a0}c\u{a0}d\u{a0}, \r\n e" => "a b,c\u{a0}d,\ne"
  " \" a , \"\" ,\n b \" , c"          => "\" a , \"\" ,\n b \",c"
  "\u{feff} \"a , b\" , c"             => "\u{feff}\"a , b\",c"
  "a\n\r\n\u{a0}\n ,\n "               => "a\n\r\n\u{a0}\n,\n "
  "a , \"b , c\n d"                    => "a,\"b , c\n d"
  "2\" , \"a , b\" , 3\""              => "2\",\"a , b\",3\""
}
