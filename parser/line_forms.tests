import ./tokens { tokenize }

test "headings" {
  expect heading_size(tokenize("REFERENCES\nLi K.")) == 1
  expect heading_size(tokenize("## 7. Works Cited:\nLi K.")) == 7
  expect heading_size(tokenize(each("", "References to cats", "Works\nCited", "12"))) == 0
}
