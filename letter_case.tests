import ./samples { sentence }

fn fold_alike(a: Str, b: Str) -> Bool { folded(sentence(a)) == folded(sentence(b)) }

test fold_alike {
  "", ""                             => true
  "Delete 3 files", "DELETE 3 Files" => true
  "Tür", "TÜR"                       => true
  "Tür", "TUR"                       => false
  "Tür", "TU\u{308}R"                => false
  "Straße", "STRASSE"                => false
  "Straße", "STRAẞE"                 => true
  "οδος", "ΟΔΟΣ"                     => true
  "οδός", "ΟΔΟΣ"                     => false
  "k", "\u{212a}"                    => true
  "\u{23a}", "\u{2c65}"              => true
  "\u{10400}", "\u{10428}"           => true
  "i", "I"                           => true
  "i", "İ"                           => false
  "ı", "I"                           => false
  "1e3", "1E3"                       => false
  "@Ann", "@ANN"                     => false
  "<b>", "<B>"                       => false
  "Ann", "@ann"                      => false
}
