// Which refusal a command gets when it has several mistakes.
import server/scenarios { run_command }
import ../main { apart, missed_comma, offices, refused, timing, with_tool }

test "a bad value is refused before populations that are apart" with scenarios {
  with_tool(() => {
    expect run_command("4 --cars 4 --travel 1.5 --doors 8 --boarding 1 9")
      == refused("--travel has to be an integer")
  })
}

test "populations that are apart are refused for that, before any missed comma" with scenarios {
  with_tool(() => {
    expect run_command("{timing} --cars 12 16 {each("--exact", "--")} 40") == refused(apart)
  })
}

test "a missed comma is refused before the mistakes that it seems to cause" with scenarios {
  with_tool(() => {
    expect run_command("{timing} {each("--out 4", "--sign 2:4")} --cars 12,12,16 16 {offices}")
      == missed_comma("--cars 12,12,16", 16)
  })
}

test "a mistake in --out is refused before one in a --sign" with scenarios {
  with_tool(() => {
    expect run_command("--cars 4,4,4 {timing} --sign 1:5 --out 4 20 30")
      == refused("--out names car 4, which doesn't exist")
  })
}

test "of the cars that don't exist or are named twice, the first is refused" with scenarios {
  with_tool(() => {
    expect run_command("--cars 4,4,4 {timing} --out 2,2,5 20 30")
      == refused("--out names car 2 twice")
    expect run_command("--cars 4,4,4 {timing} --out 5,2,2 20 30")
      == refused("--out names car 5, which doesn't exist")
    expect run_command("--cars 4,4,4 {timing} --sign 1:2 --sign 2:2,5 20 30")
      == refused("--sign names car 2 twice")
    expect run_command("--cars 4,4,4 {timing} --sign 1:2 --sign 2:5,2 --sign 3:5 20 30 10")
      == refused("--sign 2:5,2 names car 5, which doesn't exist")
  })
}

test "a sign that's left with no car is refused after mistakes, and before the rest"
    with scenarios {
  with_tool(() => {
    expect run_command("--cars 4,4,4 {timing} --sign 1:1,2 --sign 2:2,3 --out 2 20 30")
      == refused("--sign names car 2 twice")
    expect run_command("--cars 4,4,4 {timing} --sign 1:2 --sign 2:2,3 --out 2 20 30")
      == refused("--sign names car 2 twice")
    expect run_command("--cars 4,4,4 {timing} --sign 2:3,1 --out 1,3 20 30 {each("", "10")}")
      == refused("too few cars: --out leaves none for --sign 2:3,1")
  })
}
