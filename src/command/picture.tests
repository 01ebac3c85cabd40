// The picture: the cloth that it shows, its name, its size and saving it.
import server/scenarios { CommandResult, read_file, read_file_bytes, run_command, write_file }
import ../loom
import ../main { reduced_scarf, refusal, unreduced_scarf, with_tool }
import ../printout { Printout }
import ../requests { Request, Surpluses, stock_arguments, stock_near }

test "the picture is the winding list, woven across itself" with scenarios {
  with_tool(() => {
    arguments = "K1 W2 -t 5 -o a.ppm --zoom 1 --color k=black --color 'W=#ff8001'"
    expect run_command(arguments).exit_code == 0

    var expected = copy "P6\n5 5\n255\n".bytes
    for yarn in ["WWWWW", "WWWWW", "KKKWK", "WWKWW", "WWWWW"].join("").bytes {
      expected.extend(if yarn == 'K' { [0, 0, 0] } else { [255, 128, 1] })
    }

    expect read_file_bytes("a.ppm") == expected
  })
}

test "a length adds the weft, and the picture is then the whole scarf" with scenarios {
  with_tool(() => {
    printed = run_command("K4 R6 Y2 -t 26 --length 5 --epi 10 -o a.ppm --zoom 2").stdout
    expect printed.contains(
      "Weft: 50 picks, from top to bottom\nR5 K4 R6 Y2 R6 K4 R6 Y2 R6 K4 R5\n"
    )
    expect read_file_bytes("a.ppm") is some(picture) and picture.starts_with("P6\n52 100\n255\n")
  })
}

type SmallZoom = Int where 1 <= it <= 3

// Runs the command with a picture, checks it against the plan that's printed, and returns that.
fn drawn_plan(arguments: Str, zoom: SmallZoom) -> Printout {
  plain = run_command(arguments)
  printed = printout.read(plain.stdout)
  expect run_command("{arguments} -o a.ppm --zoom {zoom} {loom.dye_arguments(printed)}") == plain
  loom.check_picture(read_file_bytes("a.ppm") else panic("there's no picture"), printed, zoom)
  printed
}

test "the picture is the cloth that the printed plan weaves" (
  request: Request,
  surpluses: Surpluses,
  zoom: SmallZoom,
) with scenarios {
  with_tool(() => {
    stock = stock_near(printout.read(run_command(request.arguments()).stdout), surpluses)
    _ = drawn_plan("{request.arguments()} {stock_arguments(stock)}", zoom)
  })
}

test "the picture follows a sett that's reduced and centered on its last pivot" with scenarios {
  with_tool(() => {
    printed = drawn_plan("K4 R48 DB30 Y2 -t 61 --center last --length 9 --epi 10", each(1, 2))
    expect printed.changes[0].yarn == "Y" and printed.changes.any(row => row.now < row.was)
    expect printed.picks == 90
  })
}

test "the picture follows a layout that was changed to suit the stock" with scenarios {
  with_tool(() => {
    scarf = "K8 R8 -t 40 --length 6 --epi 10"
    best = drawn_plan(scarf, 1)
    thrifty = drawn_plan("{scarf} --stock K=20", each(1, 2))
    expect thrifty.says_stock_is_enough and thrifty.warp() != best.warp()

    short = drawn_plan("{scarf} --stock K=1", 1)
    expect short.is_short() and short.warp() == best.warp()
  })
}

test "the picture follows a weft that was moved" with scenarios {
  with_tool(() => {
    expect drawn_plan("{reduced_scarf} --length 12.5 --epi 8 --end-well", each(1, 2)).picks == 106
  })
}

test "a picture needs a color for each yarn, and a place to go" with scenarios {
  with_tool(() => {
    expect run_command("K4 Q6 -t 30").exit_code == 0
    expect run_command("K4 Q6 -t 30 -o a.ppm")
      == refusal("there's no standard color for Q, so give it one, as in --color Q=teal")
    expect read_file_bytes("a.ppm") is none
    expect run_command("K4 R6 -t 30 --color G=teal")
      == refusal("--color names G, which isn't in the sett")
    expect run_command("K4 R6 -t 30 --color R=red --color r=pink")
      == refusal("--color names R twice")
    expect run_command("K4 R6 -t 30 --color R=reddish").exit_code == 2

    unsaved = run_command("K4 R6 -t 30 -o missing/a.ppm")
    expect unsaved.exit_code == 3 and unsaved.stdout == ""
  })
}

const not_ppm = "the picture is a PPM, so its name must end in .ppm"

test "a picture isn't saved under another format's name" with scenarios {
  with_tool(() => {
    name = each("scarf.png", "scarf.svg")
    expect run_command("K4 R24 K24 Y4 --threads 100 --out {name}") == refusal(not_ppm)
    expect read_file_bytes("./{name}") is none
  })
}

test "a picture's name may end in capitals" with scenarios {
  with_tool(() => {
    ran = run_command("--threads 60 K4 R24 K24 Y4 --center first --out Scarf.PPM")
    expect ran.exit_code == 0 and ran == run_command(reduced_scarf)
    expect read_file_bytes("Scarf.PPM") is some(picture) and picture.starts_with("P6\n240 240\n")
  })
}

test "a file is replaced by a picture just if its name ends in .ppm" with scenarios {
  (good, bad) = ([".ppm", ".PPM", ".pPm"], ["", "ppm", ".pp", ".ppmx", ".ppm.", ".ppm ", ".PNG"])
  ending = each(good[..] + bad)
  name = each("a", "a.png", "a.ppm.old", ".a") + ending
  with_tool(() => {
    write_file("./{name}", "as it was")
    ran = run_command("K4 R6 -t 30 {each("--out ", "--out=", "-o")}'{name}'")
    if good.has(ending) {
      expect ran.exit_code == 0
      expect read_file_bytes("./{name}") is some(picture) and picture.starts_with("P6\n")
    } else {
      expect ran == refusal(not_ppm) and read_file("./{name}") == "as it was"
    }
  })
}

test "a huge picture is refused, with the largest zoom that would do" with scenarios {
  with_tool(() => {
    too_large = refusal(
      "the picture would have over 200000000 pixels, and --zoom 3 is the largest that would do"
    )
    expect run_command("K4 R24 K24 Y4 --threads 3536 --out big.ppm") == too_large
    expect read_file_bytes("big.ppm") is none

    // The length counts too, and the refusal comes before any word of a shortage.
    write_file("big.ppm", "as it was")
    expect run_command("K4 R6 -t 200 --length 100 --epi 1000 --stock K=1 -o big.ppm") == too_large
    expect read_file("big.ppm") == "as it was"
  })
}

test "a cloth that's too large at any zoom can still be planned" with scenarios {
  with_tool(() => {
    expect run_command("K400 R600 -t 14143 -o big.ppm --zoom {each(1, 32)}") == refusal(
      "the cloth is too large to draw at any zoom, since it has over 200000000 crossings"
    )
    expect read_file_bytes("big.ppm") is none
    expect run_command("K400 R600 -t 14143 --zoom 32").exit_code == 0
  })
}

test "the picture's limit applies to the new length" with scenarios {
  with_tool(() => {
    // At this zoom, 3239 picks are the most that fit, and the weft moves to 3244.
    ran = run_command("{unreduced_scarf} --length 3239 --epi 1 --end-well -o big.ppm --zoom 21")
    expect ran == refusal(
      "the picture would have over 200000000 pixels, and --zoom 20 is the largest that would do"
    )
    expect read_file_bytes("big.ppm") is none
  })
}

test "a picture that can't be saved is named, and no plan is printed" with scenarios {
  with_tool(() => {
    expect run_command("K4 R24 K24 Y4 --threads 60 --out missing/scarf.ppm") == CommandResult {
      exit_code: 3,
      stderr: "tartan: \"missing/scarf.ppm\": no such file or folder\n",
    }

    expect read_file_bytes("missing/scarf.ppm") is none
  })
}

test "a picture is saved whole or not at all" with scenarios {
  with_tool(() => {
    expect run_command("K4 R6 -t 20 -o a.ppm").exit_code == 0
    scenarios.check_all_or_nothing("K4 R6 -t 30 -o a.ppm")
  })
}
