// The two rules on where the populations may stand. Without them, a stray number would be read as a
// floor, and move all those above it.
import ./building { Capacity, max_cars }
import ./options { Options, flags }

pub type Refusal = apart | missed_comma(list: Text, first: Size)

pub fn Refusal.message(self) -> Text {
  match self {
    :apart =>
      "the populations must be given together, and capacities take commas, as in 12,12,16,16"
    :missed_comma(list, first) =>
      "is a comma missing between {list} and {first}? If not, put the populations last, "
        + "with -- before them to have them read as floors"
  }
}

// Returns a reason why the populations can't stand where they do, or none if they can. `words` are
// those that `options` was read from, since it doesn't keep their order.
pub fn refusal(words: [Str], options: Options) -> Refusal? {
  arguments = arguments_in(words)
  count = options.populations.size
  if arguments.count(argument => argument is :population) != count {
    panic("`flags` has just the options that take no value")
  }

  start = arguments.find(:population) else panic("a building has a floor")
  if arguments[start + count..].has(:population) { return :apart }

  first = options.populations[0]
  :missed_comma(try list_that_could_take(first, arguments[..start], options), first)
}

// An option stands for its value too, and `--` counts as an option.
type Argument = population | option(name: Text)

// The words have been accepted already, so each one that starts with `--` is an option.
fn arguments_in(words: [Str]) -> List<Argument> {
  var arguments = List<Argument>(), is_value_next = false
  for word in words {
    if word.starts_with("--") {
      (name, joined_value) = word.cut('=')
      arguments.push(:option(name))
      is_value_next = joined_value is none and name != "--" and not flags.has(name)
    } else if is_value_next {
      is_value_next = false
    } else {
      arguments.push(:population)
    }
  }

  arguments
}

// Quotes the last option before the populations, if it lists cars and the first population could be
// one more of them.
fn list_that_could_take(first: Size, before: [Argument], options: Options) -> Text? {
  some(:option(name)) = before.last() else return none
  installed_count = options.cars.capacities.size
  could_be_capacity = installed_count < max_cars and Capacity.of(first) is not none
  could_be_number = 1 <= first <= installed_count

  match name {
    "--cars" if could_be_capacity => "--cars {options.cars}"
    "--out" if could_be_number => "--out {options.out else panic("--out was given")}"
    "--sign" if could_be_number => {
      sign = options.signs[before.count(argument => argument == :option("--sign")) - 1]
      if sign.car_numbers.is_empty() { none } else { "--sign {sign}" }
    }
    else => none
  }
}
