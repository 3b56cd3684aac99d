// Files that are the start of one packed show and the rest of another.
import server/scenarios { run_command }
import ../main { damage_refusal, pack_show, play_piped, with_tool }
import ../plain_reader
import ../plain_writer
import ../samples { Packed }
import ../saved_shows

// Joins the first show's bytes before `end` to the second's from `start` on. That has to be
// refused, with none but the first show's frames, unless it's one of the two.
pub fn check_splice(first: Packed, end: Size, second: Packed, start: Size) -> List<u8> {
  spliced = concat([first.file[..end], second.file[start..]])
  if spliced != first.file and spliced != second.file {
    (exit_code, shown) = play_piped(spliced)
    expect exit_code == 1 and first.values.starts_with(shown)
    expect run_command("info -", input: spliced).exit_code == 1
  }

  spliced
}

test "half of one show and half of another is refused" with scenarios {
  with_tool(() => {
    options = "--cue 1 --as csv"
    first = pack_show("10,20\n30,40\n", bulbs: 2, options).file
    second = pack_show("50,60\n70,80\n", bulbs: 2, options).file
    parts = plain_writer.parts(:lsp2, 2, 32, plain_reader.read_show(first).sections)
    cue = parts[0].size + parts[1].size
    spliced = concat([first[..cue], second[cue..]])

    expect run_command("play - - --as csv", input: spliced) == damage_refusal(shown: "10,20\n")
    expect run_command("info -", input: spliced) == damage_refusal()
  })
}

// The shows agree or differ in every way: at each tick, in length, at cue points and in the header.
test "two shows are refused, wherever they're joined" with scenarios {
  values = each("a", "b") + each("a", "b") + each("", "a", "b")
  options =
    each("--cue 1", "--cue-every 1", "--cue-every 1 --max-effects 5", "--cue-every 1 --prop 0-0:1")
  with_tool(() => {
    one = pack_show("aaa", bulbs: 1, "--cue-every 1")
    other = pack_show(values, bulbs: 1, options)
    for (first, second) in [(one, other), (other, one)] {
      for join in 0..=min(first.file.size, second.file.size) {
        spliced = check_splice(first, join, second, join)

        // From a later tick it may play either show, but never some of each.
        (exit_code, shown) = play_piped(spliced, from: 1)
        expect [first.values[1..], second.values[1..]].any(rest => {
          if exit_code == 0 { rest == shown } else { exit_code == 1 and rest.starts_with(shown) }
        })
      }
    }
  })
}

test "two shows are refused if each is cut at a different byte to join them" with scenarios {
  set_time_limit(120s)

  // A simulated machine slows down with each command, so the joins are shared among several.
  share = each(0..16)
  with_tool(() => {
    // The first show's 128 ticks start with 0x80, which could pad the other's end mark of 0 ticks.
    first = pack_show("a" + "b".repeat(128), bulbs: 1, "--cue 1")
    second = pack_show(each("a", "cb", "acb"), bulbs: 1, "--cue-every 1")
    for end in share..=first.file.size by 16 {
      for start in 0..=second.file.size { _ = check_splice(first, end, second, start) }
    }
  })
}

test "two shows with props are refused, wherever they're joined" with scenarios {
  options = "--prop 0-17 --prop 18-35 --cue 6"
  with_tool(() => {
    first = pack_show(saved_shows.lsp3().values, bulbs: 36, options)
    second = pack_show(saved_shows.lsp3().values.reversed(), bulbs: 36, options)
    for join in 0..=min(first.file.size, second.file.size) {
      _ = check_splice(first, join, second, join)
    }
  })
}
