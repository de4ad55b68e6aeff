test "names that read alike have the same key" {
  expect key("İpek Işık") == key(
    each(
      "ipek ışık",
      "İPEK IŞIK",
      "IPEK IŞIK",
      " İpek \n Işık\u{a0}",
      "İp\u{200b}ek Işık\u{200e}",
      "I\u{307}pek Is\u{327}ık",
      "İ\u{ff50}ek Işık",
    )
  )
}

test "names that read differently don't" {
  expect key("İpek Işık") != key(each("İpek", "İpek Işık 2", "İpek A. Işık", "İpek Isık"))
}
