import unicode
import ./letters { letter_of }

test "every character that's counted can be seen, and fades by itself" {
  for code in 0..0x20000 {
    char = Char.of(u32(code)) else continue
    if letter_of(char) is none { continue }
    expect not unicode.is_default_ignorable(char)

    text = ['a', char, 'b']
    var frame = Frame.new((6, 1))
    draw(edit frame, text, Layout.new(text, 6), 0, at => {
      if at == 1 { theme.strong } else { theme.faded }
    })

    expect frame.runs()[0].filter(run => run.style == theme.strong).map(run => run.text)
      == ["{char}"]
  }
}
