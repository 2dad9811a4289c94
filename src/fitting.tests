import ./toolbox/requests { request_for }
import ./toolbox/sample_poems { aligned }

// The fitted poem, followed by the names of whatever gave way.
fn fitted(text: Str, width: Int, pin: Str = "", release: Str = "") -> Text {
  request = request_for(text, pin, release)
  match fit(request, width) {
    :fitted(columns, gave_way) =>
      request.poem.write(columns) + gave_way.map(index => request.reading.names[index]).join(" ")
    :too_wide(narrowest) => "needs {narrowest}"
  }
}

test "a poem that fits keeps its spacing" {
  text = "   rain     on\n\n         the   glass\n"
  expect fitted(text, each(20, 21, Int.max_value())) == text
  expect fitted("", 1) == ""
}

// `fit` returns such a poem without arranging it, so this is what shows that the springs open
// fully.
test "with room for the whole poem, arranging it puts each word back where it was" {
  text = each(
    "   rain     on\n\n         the   glass\n",
    "  aaaaaaa\n     bbbbbbb\n        ccccccc   d\n",
  )
  request = request_for(text)
  expect request.poem.write(arranging.arrange(request, request.poem.width() + each(0, 1, 50)))
    == text
}

test "gaps shrink in proportion" {
  expect fitted("a      b            c\n", 12) == "a   b      c\n"
}

test "a small gap stays a pause while a large one can shrink" {
  expect fitted("a  b                    c\n", 8) == "a  b   c\n"
}

test "a word in the middle of the page stays in the middle" {
  expect fitted("a                   c\n\n          b\n", 11) == "a         c\n\n     b\n"
}

test "one full line doesn't flatten the others" {
  expect fitted("aaaaa  bbbbb\nc      d\n", 11) == "aaaaa bbbbb\nc     d\n"
}

test "a poem that can't fit is refused" { expect fitted("a   b\n", 2) == "needs 3" }

test "an alignment is held while there's room for it" {
  expect fitted(aligned, 15) == "morning  a\ni        waited\n"
  expect fitted(aligned, 14) == "morning a\ni       waited\n"
  expect width_for_everything(request_for(aligned)) == 14
}

test "with no room, a held alignment gives way, and a pinned one refuses the poem" {
  expect fitted(aligned, 13) == "morning   a\ni      waited\nalign-1"
  expect fitted(aligned, 13, pin: "align-1") == "needs 14"
}

test "a released alignment isn't held, or reported" {
  expect fitted(aligned, 15, release: "align-1") == "morning    a\ni        waited\n"
}

test "one long line leaves a voice's margin, and the others stay in it" {
  expect fitted("a         b\nc         dddddd\neeeeeee   f\ngg        h\n", 10)
    == "a   b\nc   dddddd\neeeeeee  f\ngg  h\nvoices-1"
}

test "the others stay in a voice's margin, even if the line that leaves it is the first" {
  expect fitted("ccccccc   d\ne         ffffff\ng         hhhhh\niii       jjjj\n", 10)
    == "ccccccc  d\ne   ffffff\ng   hhhhh\niii jjjj\nvoices-1"
  expect fitted("c         dddddd\neeeeeee   f\nggggg     h\niiiiii    j\n", 10)
    == "c   dddddd\neeeeeee  f\nggggg    h\niiiiii   j\nvoices-1"
}

test "lines that began together part, if a pin leaves no other way" {
  expect fitted("aaaa   b\n       c\n\n\n\n\n\n       ddddd\n", 6, pin: "align-1")
    == "aaaa b\n     c\n\n\n\n\n\n ddddd\nmargin-1"
}

test "voices stay side by side, even where only one of them speaks" {
  text = "a           x\nlonger\n            yyyy\nb           z\n"
  expect fitted(text, 12) == "a       x\nlonger\n        yyyy\nb       z\n"
  expect fitted(text, 11, pin: "voices-1") == "needs 12"
}

test "a straight channel stays straight, and two columns wide" {
  text = "a         xxxx\nbbbbb       y\ncc       zzz\n"
  expect fitted(text, 11) == "a      xxxx\nbbbbb    y\ncc     zzz\n"
  expect fitted(text, 10, pin: "channel-1") == "needs 11"
}

test "a winding channel stays unbroken" {
  text = "a     xxxxxxx\nbbbb      yyy\ncccccccc     z\n"
  expect fitted(text, 13, pin: "channel-1") == "a     xxxxxxx\nbbbb      yyy\ncccccccc    z\n"
  expect fitted(text, 12, pin: "channel-1") == "needs 13"
}

test "each gap of a channel stays wider than the space between two words" {
  text = " the ward  is dark\n  the lamp  is lit\n    the sky  is low\n"
  expect fitted(text, 17, pin: "channel-1", release: "steps-1")
    == "the ward  is dark\n the lamp  is lit\n  the sky  is low\n"
  expect fitted(text, 17, pin: "channel-1,steps-1") == "needs 18"

  diagonal = "a  b\naa  b\naaa  b\n"
  expect fitted(diagonal, 5, pin: "channel-1") == "needs 6"
  expect fitted(diagonal, 5).ends_with("channel-1")
}

test "straight stretches that overlap each stay straight" {
  // Lines 1-3 share columns 3-6, and lines 2-4 share column 7.
  text = "aa    b\naa     bbbbb\naa     b\naaaaaa     bbb\n"
  expect fitted(text, 12, pin: "channel-1", release: "align-1")
    == "aa   b\naa     bbbbb\naa     b\naaaaaa   bbb\n"
  expect fitted(text, 11, pin: "channel-1", release: "align-1") == "needs 12"
}

test "a line begins at its first word, and not at an invisible character in its indent" {
  text = "rain\n    falls on the roof\n\u{200b}        and then it is gone\n"
  expect fitted(text, 21, release: "steps-1") == "rain\n falls on the roof\n  and then it is gone\n"
  expect fitted(text, 20) == "needs 21"
}

test "an invisible character needs no room, on a blank line or after the last word" {
  expect fitted("  rain\n\u{200b}\n  snow \u{200b}\n", 4) == "rain\n\nsnow\n"
}

test "a word that takes no columns can stand on a channel's left bank" {
  text = "a \u{301}    x\nbb     y\nc    z\n"
  expect fitted(text, 8) == text and fitted(text, 8, pin: "margin-1,channel-1") == text
}

test "a line may drop from one that takes no columns" {
  expect fitted("\u{301}\n    a\n", 2, pin: "steps-1") == "\u{301}\n a\n"
}

test "a dropped line still picks up where the one above leaves off" {
  text = "a         b\n            cc\n                    d\n"
  expect fitted(text, 8) == "a b\n    cc\n       d\n"
  expect fitted(text, 12) == "a    b\n       cc\n           d\n"
  expect fitted(text, 7, pin: "steps-1") == "needs 8"
}

test "a line that drops from the end of another still does, if it also begins a voice" {
  text = "the trolley\n            comes\na           b\nc           d\n"
  expect fitted(text, 11) == "the trolley\n      comes\na     b\nc     d\nsteps-1"
  expect fitted(text, 11, pin: "steps-1") == "needs 17"

  after_a_break = "the trolley\n\n               comes\na              b\nc              d\n"
  expect fitted(after_a_break, 17)
    == "the trolley\n\n            comes\na           b\nc           d\n"
}

test "held steps stay visible, and released ones still keep their order" {
  text = "        cccccc\n    bbbbbb\naaaaaa\n"
  expect fitted(text, 10) == "    cccccc\n  bbbbbb\naaaaaa\n"
  expect fitted(text, 8, release: "steps-1") == "  cccccc\n bbbbbb\naaaaaa\n"
  expect fitted(text, 7, release: "steps-1") == "needs 8"
}

test "even steps stay even, though that leaves a column unused" {
  expect fitted("aaaaaaa\n     bbbbbbb\n          ccccccc\n", 14)
    == "aaaaaaa\n   bbbbbbb\n      ccccccc\n"
  expect fitted("          ccccccc\n     bbbbbbb\naaaaaaa\n", 14)
    == "      ccccccc\n   bbbbbbb\naaaaaaa\n"
}

test "like stairs that are each even needn't take the same size of step" {
  expect fitted("a\n    b\n        c\n\n\n        d\n            e\n                ffffffff\n", 18)
    == "a\n   b\n      c\n\n\n      d\n        e\n          ffffffff\n"
}

test "dropped lines that give way share the room" {
  expect fitted("aaaaa\n      bbbbb\n            ccccc\n", 13)
    == "aaaaa\n    bbbbb\n        ccccc\nsteps-1"
}

test "a short line on an even stair doesn't fix the size of its step" {
  expect fitted("aaaaa\n     bbbbbbb\n          ccccccc\n", 13)
    == "aaaaa\n   bbbbbbb\n      ccccccc\n"
}

test "phrases that are flush right stay so" {
  expect fitted("a             xx\nbbb        y yyy\n               z\n", 10)
    == "a       xx\nbbb  y yyy\n         z\n"
}

test "centered lines stay centered" {
  text = "          aaaa aaaa\n              b\n            ccccc\n"
  expect fitted(text, 9) == "aaaa aaaa\n    b\n  ccccc\n"
}
