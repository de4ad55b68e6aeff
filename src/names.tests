test "names that read alike have the same key" {
  expect key("İpek Işık") == key(
    each(
      "ipek ışık",
      "İPEK IŞIK",
      "IPEK IŞIK",
      " İpek \n Işık\u{a0}",
      "İp\u{200b}ek Işık\u{200e}",
      "I\u{307}pek Is\u{327}ık",
      "İ\u{ff50}ek Işık",
      "İpekIşık",
      "İpek-Işık.",
      "ı\u{307}pek Işı\u{307}\u{307}k",
      "İpek\u{2bc}Işık",
      "İpek´Işık",
      "İpek (Işık)\u{2800}\u{fffc}",
      "İpek Işık\u{3164}\u{13441}",
    )
  )
}

test "names that read differently don't" {
  expect key("İpek Işık") != key(each("İpek", "İpek Işık 2", "İpek A. Işık", "İpek Isık"))
}

test is_allowed {
  "Ays\u{327}e"     => true
  "प्रिया शर्मा"      => true
  "李 明"           => true
  "O\u{2bc}Neil"    => true
  "Ali\u{a0}Kaya"   => true
  "2"               => false
  "-. '"            => false
  "\u{2bc}"         => false
  "\u{301}Ali"      => false
  "Ali \u{301}Kaya" => false
  "Ali\u{20dd}"     => false
  "Ali\u{3164}"     => false
  "Ali\u{fe0f}"     => false
  "\u{13441}"       => false
  "Ali\nKaya"       => false
  "Ali, Can"        => false
  "Ali 👗"          => false
}

test "no space, punctuation or invisible character in all of Unicode makes a name different" {
  set_time_limit(5m)
  plain = key("Ali Kaya")
  for property in ["Z", "P", "Cc", "Cf", "White_Space", "Default_Ignorable_Code_Point"] {
    for range in (unicode.property_ranges(property) else panic("that's a property")).chunks(2) {
      for code in range[0]..=range[1] {
        extra = Char.of(code) else continue
        for name in ["{extra}Ali Kaya", "Ali{extra}Kaya", "Ali Ka{extra}ya", "Ali Kaya{extra}"] {
          expect key(name) == plain
        }
      }
    }
  }
}

test "whatever is added to a name, it's refused, is the same name or has a new letter, accent or digit" (
  extra: Char,
  at: Int,
) {
  name = "Ali Kaya"
  cut = at.floor_mod(name.size + 1)
  longer: Text = "{name[..cut]}{extra}{name[cut..]}"
  is_seen = not unicode.is_default_ignorable(extra)
    and (unicode.is_letter(extra)
      or unicode.is_digit(extra)
      or unicode.mark_category(extra) is not none)
  expect not is_allowed(longer) or key(longer) == key(name) or is_seen
}
