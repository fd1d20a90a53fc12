// ../in_sight/ has the tests of when the page scrolls.
const small_screens: Str = embed "../../styles/small_screens.css"

test "the styles and the scrolling mean the same by a phone" {
  expect small_screens.contains("@media {phone} \{")
}
