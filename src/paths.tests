test part_below {
  "/a/b", "/a" => "/b"
  "/a", "/a"   => ""
  "/a", "/"    => "/a"
  "/ab", "/a"  => none
  "/a", "/a/b" => none
}

test join {
  "/a", "b" => "/a/b"
  "/", "b"  => "/b"
  "a", "b"  => "a/b"
  "", "b"   => "b"
}
