// The record of closed periods outlasts edits, crashes and commands that run at once.
import server/scenarios {
  check_all_or_nothing, check_concurrent, read_file, run_command, write_file,
}
import ../main { refused, with_adopted, with_client }
import ./clients { workshop }

test "a closed figure that was edited is refused, even if it still adds up" with scenarios {
  with_adopted(workshop, () => {
    saved = read_file("c/closed.json") else panic("it was adopted")
    edited = saved.replace("33.33", "93.33").replace("66.67", "6.67")
    write_file("c/closed.json", edited)
    expect run_command(
      each("schedule c", "compare c", "adjustments c", "close c --through 2020-12-31 --accept")
    ) == refused("closed.json is damaged: it has changed since it was saved, so restore it")
    expect read_file("c/closed.json") == edited
  })
}

test "closed.json is refused if any digit changes, or any field is lost" with scenarios {
  with_adopted(workshop, () => {
    if each(false, true) {
      expect run_command("close c --through 2020-12-31 --accept").exit_code == 0
    }

    saved = read_file("c/closed.json") else panic("it was adopted")
    for at, byte in saved.bytes {
      (before, after) = (saved[..at], saved[at + 1..])
      if byte.to_digit(10) is some(digit) {
        write_file("c/closed.json", "{before}{(digit + 1) % 10}{after}")
      } else if byte == ',' and after.find(',') is some(next) {
        write_file("c/closed.json", before + after[next..])
      } else {
        continue
      }

      expect run_command("schedule c").stderr.starts_with("handover: closed.json is damaged: ")
    }
  })
}

const reads: List<Text> = ["schedule c"]

test "whatever fails, the books are adopted in full or not at all" with scenarios {
  with_client(workshop, () => check_all_or_nothing(workshop.adopt(), reads: reads))
}

test "whatever fails, a close happens in full or not at all" with scenarios {
  with_adopted(
    workshop,
    () => check_all_or_nothing("close c --through 2020-12-31 --accept", reads: reads),
  )
}

test "of two adoptions at once, one stands" with scenarios {
  with_client(
    workshop,
    () => check_concurrent(
      workshop.adopt(),
      workshop.adopt().replace("2019", "2018"),
      reads: reads,
    ),
  )
}

test "two commands at once act as if one ran after the other" with scenarios {
  commands = ["close c --through 2020-12-31 --accept", "close c --through 2021-12-31", "schedule c"]
  with_adopted(
    workshop,
    () => check_concurrent(commands[each(0..3)], commands[each(0..2)], reads: reads),
  )
}
