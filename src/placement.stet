// The two rules on where the populations may stand. Without them, a stray number would be read as a
// floor, and move all those above it.
import ./building { Capacity, max_cars }
import ./options { Cars, flags }
import ./outage { Outage }
import ./signs { Sign }

pub type Refusal = apart | missed_comma(list: Text, first: Size)

pub fn Refusal.message(self) -> Text {
  match self {
    :apart =>
      "the populations must be given together, and capacities take commas, as in 12,12,16,16"
    :missed_comma(list, first) =>
      "is a comma missing between {list} and {first}? If not, put the populations last, "
        + "with -- before them to have them read as floors"
  }
}

// Returns a reason why the populations can't stand where they do, or none if they can. This looks
// at the command's words, since Options doesn't keep their order. `first` is floor 1's population.
pub fn refusal(words: [Str], first: Size, installed_count: Size) -> Refusal? {
  arguments = arguments_in(words)
  runs = arguments.split_where(argument => argument is not :population)
  if runs.count(run => not run.is_empty()) > 1 { return :apart }

  start = try arguments.find(:population)
  previous = try arguments.get(start - 1)
  :missed_comma(try list_that_could_take(previous, first, installed_count), first)
}

// `--` counts as a flag.
type Argument = population | flag | option(name: Text, value: Text)

// The words have been accepted as Options, so only a flag or an option starts with `--`.
fn arguments_in(words: [Str]) -> List<Argument> {
  var arguments = List<Argument>(), needs_value: Str? = none
  for word in words {
    if needs_value.take() is some(name) {
      arguments.push(:option(name, word))
    } else if not word.starts_with("--") {
      arguments.push(:population)
    } else if word == "--" or flags.has(word) {
      arguments.push(:flag)
    } else if word.cut('=') is (name, some(value)) {
      arguments.push(:option(name, value))
    } else {
      needs_value = word
    }
  }

  arguments
}

// Quotes the argument if it lists cars, and the first population could be one more of them.
fn list_that_could_take(argument: Argument, first: Size, installed_count: Size) -> Text? {
  :option(name, value) = argument else return none
  could_be_capacity = installed_count < max_cars and Capacity.of(first) is not none
  could_be_number = 1 <= first <= installed_count

  match name {
    "--cars" if could_be_capacity => "--cars {try Cars.read(value)}"
    "--out" if could_be_number => "--out {try Outage.read(value)}"
    "--sign" if could_be_number => {
      sign = try Sign.read(value)
      if sign.car_numbers.is_empty() { none } else { "--sign {sign}" }
    }
    else => none
  }
}
