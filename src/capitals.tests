test "neither test for a capital can stand in for the other" {
  expect text_of(in_case_of(['𝐁', 'o'], "tea")) == "Tea"
  expect text_of(in_case_of(['ᾍ', 'δ'], "tea")) == "tea"
  expect text_of(keeping_typed_capitals(['ᾍ'], "ᾅδης")) == "ᾍδης"
}
