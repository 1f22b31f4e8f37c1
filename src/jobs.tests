import random
import ./samples { job_of, jobs_in, one_of }

test "a job has a name, a serial and parts" {
  job = job_of(["# Monday", "Job: Ute #2", "SERIAL fj40-7 # on the chassis", "", " 2 x a#1 # seal"])
  expect job == Job {
    name: "Ute #2",
    serial: Serial { series: "FJ40", number: 7 },
    requests: [
      Request {
        source: Source { line: 5, text: "2 x a#1 # seal", follows_blank: true },
        item: Item { part: "A#1", quantity: 2 },
      },
    ],
  }
}

test "a job doesn't inherit the serial of the one before" {
  found = jobs_in(["serial 5", "A", "job Truck", "B", "job"])
  expect found.map(job => (job.name, job.serial?.number, job.requests.size))
    == [("", some(5), 1), ("Truck", none, 1), ("", none, 0)]
  expect jobs_in(["", "# nothing"]).is_empty()
}

test "a part number may begin with a keyword" {
  expect job_of(["JOB-1", "serial9"]).requests.map(request => request.item.part)
    == ["JOB-1", "SERIAL9"]
}

test "a lost job line doesn't give one vehicle's serial to another's parts" {
  job = match each(0..3) {
    0 => job_of(["job Ute", "serial 5", "A", "jbo Truck", "serial 900", "B"])
    1 => job_of(["job Ute", "A", "serial 900", "B"])
    else => job_of(["job Ute", "serial 5", "serial 900", "B"])
  }

  expect job.serial is none
  expect job.unreadable.map(line => line.source.text) == ["serial 900"]
}

test "a line that can't be read is kept, and so is the rest of its job" {
  job = job_of(["serial 41,200", "0 x A", "B", "é"])
  expect job.serial is none
  expect job.unreadable.map(line => line.source.line) == [1, 2, 4]
  expect job.requests.size == 1
}

test "any bytes can be read as a line" (bytes: List<u8>) {
  var reader = Reader.new()
  _ = reader.add_line(concat([each("", "job", "serial ", "2 x "), bytes]))
}

test "a job from a second file doesn't get the serial of the first file's last" {
  found = jobs_in(["job Ute", "serial 5", "A", "\u{feff}job Truck", "A"])
  expect found.map(job => (job.name, job.serial?.number)) == [("Ute", some(5)), ("Truck", none)]
}

test "lists that look the same on a screen are read as the same jobs" (seed: u64) {
  var rng = random.new(seed)
  kinds: List<Text> = ["job Ute 2", "job", "serial FJ40 7", "2 x A 1 # seal", "B", "# Monday", ""]
  spaces: List<Text> = [" ", "\u{a0}", "\u{2003}", "\u{2009}", "\u{202f}", "\u{3000}"]
  unseen: List<Text> = ["\u{feff}", "\u{200b}", "\u{200e}", "\u{2060}"]
  plain = List.filled_by(8, _ => one_of(edit rng, kinds))
  pasted = plain.map(line => {
    var text = ""
    for letter in line.chars {
      if rng.below(4) == 0 { text.add(one_of(edit rng, unseen)) }
      if letter == ' ' { text.add(one_of(edit rng, spaces)) } else { text.push_char(letter) }
    }

    text
  })

  expect jobs_in(pasted) == jobs_in(plain)
}

test "a soft hyphen may stand for a real one, so its line is unreadable" {
  expect job_of([each("BT\u{ad}8", "serial FJ40\u{ad}100")]).unreadable.size == 1
}
