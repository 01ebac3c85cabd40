// Reading the command line: the sett's words, the sizes and the help.
import server/scenarios { CommandResult, read_file_bytes, run_command }
import ../main { refusal, with_tool }

test "a sett may be one argument or several" with scenarios {
  with_tool(() => {
    expected = CommandResult {
      stdout: """
        Sett, from the center out: K/4 R6 Y/2
        Yarn    Was  Now
        K         4    4
        R         6    6
        Y         2    2
        Repeat   18   18

        The scarf is 1.44 repeats wide, and its proportions are off by 0.0%.
        The edges fall in a broad stripe.
        The two sides match exactly.

        Warp: 26 threads, from left to right
        Yarn  Wind  Total
        R        3      3  cut from 6
        Y        2      5  pivot
        R        6     11
        K        4     15  center
        R        6     21
        Y        2     23  pivot
        R        3     26  cut from 6

        """,
    }

    expect run_command("K4 R6 Y2 -t 26") == expected
    expect run_command("'K4 R6 Y2' --threads 26") == expected
  })
}

test "a sett may have small letters and commas, and be reduced to single threads" with scenarios {
  with_tool(() => {
    ran = run_command("k/4,r24,db24,y/2 --threads 30 --thinnest 1 --center first")
    expect ran == CommandResult {
      stdout: """
        Sett, from the center out: K/1 R5 DB5 Y/1
        Yarn    Was  Now
        K         4    1
        R        24    5
        DB       24    5
        Y         2    1  thin line kept
        Repeat  102   22

        The scarf is 1.36 repeats wide, and its proportions are off by 3.2%.
        The edges fall in a broad stripe.
        The right side has one thread more than the left.

        Warp: 30 threads, from left to right
        Yarn  Wind  Total
        DB       3      3  cut from 5
        Y        1      4  pivot
        DB       5      9
        R        5     14
        K        1     15  center
        R        5     20
        DB       5     25
        Y        1     26  pivot
        DB       4     30  cut from 5

        """,
    }
  })
}

test "a mistake in the sett is explained" with scenarios {
  with_tool(() => {
    expect run_command("K4 R0 -t 26") == refusal("stripe 2 should have from 1 to 100000 threads")
    expect run_command("K4 R -t 26")
      == refusal("stripe 2 should be a yarn's letters and a count, such as R24")
    expect run_command("K4 R/6 Y2 -t 26")
      == refusal("stripe 2 has a /, but only the first and last are pivots")
    expect run_command("K4 R6 R2 -t 26")
      == refusal("stripe 3 has the same yarn as the one before it")
    expect run_command("K4 R24 R8 Y4 --threads 60")
      == refusal("stripe 3 has the same yarn as the one before it")
    expect run_command("K4 -t 26") == refusal("a sett needs at least two stripes")
  })
}

fn apart(word: Str, previous: Str) -> CommandResult {
  refusal("the sett's words must stand together, but {word} stands apart from {previous}")
}

test "a stray word after an option isn't taken for a stripe" with scenarios {
  with_tool(() => {
    expect run_command("K4 R24 K24 Y4 --width 9 --length 72 --epi 12 --stock R=500 K100")
      == apart("K100", "Y4")
  })
}

test "a stray word is named even if it wouldn't do as a stripe" with scenarios {
  with_tool(() => {
    (word, named) = each(("R100", "R100"), ("K=100", `"K=100"`), ("60", "60"), ("-3", "-3"))
    expect run_command("K4 R24 -t 60 {word}") == apart(named, "R24")
  })
}

test "-- isn't an option, and all that follows it is in the sett" with scenarios {
  with_tool(() => {
    expect run_command(each("-t 60 -- K4 R24", "-t 60 K4 -- R24")) == run_command("K4 R24 -t 60")
    expect run_command("K4 R24 -t 60 -- K100") == apart("K100", "R24")
    expect run_command("-t 60 -- K4 --pairs R24")
      == refusal("stripe 2 should be a yarn's letters and a count, such as R24")
  })
}

// Each option, with each way to join a value to it.
const option_uses: List<Text> = [
  "--threads 60", "--threads=60", "-t 60", "-t60", "--width 6", "--length 7", "--end-well",
  "--epi 12", "--stock R=500", "--stock=R=500", "--waste 0", "--waste -0", "--repeats 2",
  "--thinnest 3", "--center last", "--pairs", "--out a.ppm", "-o a.ppm", "-oa.ppm", "--zoom 1",
  "--color R=pink",
]

test "every option in the help has a use to try" with scenarios {
  with_tool(() => {
    for word in run_command("--help").stdout.words() {
      if word.starts_with("--") and word != "--help" {
        expect option_uses.any(use => use.cut(' ').0 == word)
      }
    }
  })
}

test "options may come before or after the sett's words, but never between them" with scenarios {
  (words, option) = (["K4", "R24", "B24", "Y4"], each(option_uses))
  rest = if option.starts_with("--width") {
    "--length 6 --epi 10"
  } else {
    "-t 60 --length 6 --epi 10"
  }

  // Each goes before the word at this position, or after the last.
  (option_at, rest_at) = (each(0..=4), each(0..=4))
  var line = List<Text>()
  for at in 0..=4 {
    if at == option_at { line.push(option) }
    if at == rest_at { line.push(rest) }
    if at < 4 { line.push(words[at]) }
  }

  with_tool(() => {
    ran = run_command(line.join(" "))
    if [option_at, rest_at].filter(at => 0 < at < 4).min() is some(gap) {
      expect ran == apart(words[gap], words[gap - 1]) and read_file_bytes("a.ppm") is none
    } else {
      options = if option_at <= rest_at { "{option} {rest}" } else { "{rest} {option}" }
      expect ran.exit_code == 0 and ran == run_command("{words.join(" ")} {options}")
    }
  })
}

test "a width in inches is the same as its threads" with scenarios {
  with_tool(() => {
    in_threads = run_command("K4 R24 K24 Y4 -t 103")
    expect in_threads.exit_code == 0
    expect run_command("K4 R24 K24 Y4 --width 8.25 --epi 12.5") == in_threads
  })
}

test "a size that's missing, doubled or out of range is refused" with scenarios {
  with_tool(() => {
    expect run_command("K4 R6") == refusal("give either --threads or --width")
    expect run_command("K4 R6 -t 30 --width 3 --epi 10")
      == refusal("give either --threads or --width")
    expect run_command("K4 R6 --width 3") == refusal("--width needs --epi")
    expect run_command("K4 R6 -t 30 --length 60") == refusal("--length needs --epi")
    expect run_command("K4 R6 --width 0 --epi 10")
      == refusal("--width should come to between 1 and 100000 threads")
    expect run_command("K4 R6 -t 30 --length 10001 --epi 10")
      == refusal("--length should come to between 1 and 100000 threads")
    expect run_command("K4 R6 --width 3 --epi 0").exit_code == 2
    expect run_command("K4 R6 -t 0").exit_code == 2
  })
}

test "in pairs, a width that's odd, too narrow or out of range is refused" with scenarios {
  with_tool(() => {
    expect run_command("K4 R24 K24 Y4 --threads {each(1, 101)} --pairs")
      == refusal("--threads must be even with --pairs")
    expect run_command("W1 B25 G13 R3 --threads 22 --pairs --thinnest 3")
      == refusal("keeping every stripe takes at least 24 threads")
    expect run_command("K4 R6 --width 0.099 --epi 10 --pairs")
      == refusal("--width should come to between 1 and 100000 threads")
  })
}

test "in pairs, the limits apply to the length once it's even" with scenarios {
  with_tool(() => {
    scarf = "K400 R600 -t 2000 --epi 10 --pairs"
    expect run_command("{scarf} --length 10000.099").stdout.contains("Weft: 100000 picks")
    expect run_command("{scarf} --length 0.1").stdout.contains("Weft: 2 picks")
    expect run_command("{scarf} --length {each("0.099", "10000.1")}")
      == refusal("--length should come to between 1 and 100000 threads")
  })
}

test "the help shows --pairs, which takes no value" with scenarios {
  with_tool(() => {
    expect run_command("--help").stdout.contains("\n  --pairs             plan in pairs of threads")
  })
}

test "the help shows --end-well, which takes no value" with scenarios {
  with_tool(() => {
    expect run_command("--help").stdout.contains("\n  --end-well          move the weft to ")
  })
}
