// Finds a word of the sett that an option has cut off from the rest. The cli library gathers the
// words from anywhere on the command line, and doesn't say where they stood.

// An option comes between these two words.
pub data Gap { before: Text, after: Text }

// Returns the first gap in a command line that the cli library has accepted. Every option but
// the `flags` takes a value.
pub fn first_gap(arguments: [Text], flags: [Text]) -> Gap? {
  var last_word: Text? = none
  var follows_option = false, is_value_next = false, are_options_over = false
  for argument in arguments {
    if is_value_next {
      is_value_next = false
    } else if argument == "--" and not are_options_over {
      are_options_over = true
    } else if is_option(argument) and not are_options_over {
      follows_option = true
      is_value_next = needs_value(argument, flags)
    } else {
      if follows_option and last_word is some(before) { return Gap { before, after: argument } }
      last_word = argument
      follows_option = false
    }
  }

  none
}

fn is_option(argument: Str) -> Bool {
  argument.bytes is ['-', second, ..] and (second == '-' or second.is_letter())
}

// A value may be joined to its option instead, as in --threads=60 or -t60.
fn needs_value(option: Str, flags: [Text]) -> Bool {
  if option.starts_with("--") {
    not option.has('=') and not flags.has(option)
  } else {
    option.size == 2
  }
}
