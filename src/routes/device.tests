import server/scenarios { count_files_containing, wait }
import /src/scenes { log_in, reading, registered, with_server }

with scenarios

test "only a thermostat gets a code, which is new each time and is never saved" {
  with_server(() => {
    home = registered("T-1")
    expect log_in("operator").post("/device/code", "").status() == 401

    shown = home.device.with_header("idempotency-key", "k").post("/device/code", "")
    expect shown.is_time_near("expires_at", 10m)
    expect count_files_containing(shown.text_at("code")) == 0
    expect home.code() != shown.text_at("code")
  })
}

test "readings may repeat or come out of order, but may not overlap or be misdated" {
  with_server(() => {
    home = registered("T-1")
    start = Clock.now() + 1m
    wait(1h)
    (first, second) = (reading(start, 10m, 60), reading(start + 10m, 10m, 60))
    expect home.upload([second, first, second]).status() == 204
    expect home.upload([first]).status() == 204

    for clash in [
      reading(start, 10m, 61),
      reading(start + 19m, 5m, 0),
      reading(start - 30s, 30m, 0),
    ] {
      expect home.upload([clash]).text_at("error") == "overlap"
    }

    expect home.upload([reading(start - 1h, 10m, 0)]).text_at("error") == "wrong_clock"
    refused = home.upload([reading(start + 20m, 10m, 1), reading(start + 55m, 10m, 0)])
    expect refused.text_at("error") == "wrong_clock" and refused.text_at("field") == "readings[1]"

    // None of the refused batch was saved, or this would overlap it.
    expect home.upload([reading(start + 20m, 10m, 2)]).status() == 204
  })
}

type Minute = Int where 0 <= it <= 12
type Length = Int where 1 <= it <= 5
type Slots = List<(Minute, Length)> where 1 <= it.size <= 3
type Uploads = List<Slots> where 2 <= it.size <= 8

test "a batch is stored unless it would count some time twice" (uploads: Uploads) {
  set_time_limit(2m)
  with_server(() => {
    home = registered("T-1")
    ivy = home.commission()
    start = Clock.now().round_up(1m)
    wait(20m)
    var stored = List<Reading>()
    for slots in uploads {
      batch = slots.map(((minute, length)) => reading(start + 1m * minute, 1m * length, 1))
      var merged = copy stored
      for sent in batch { merged.push_unique(sent) }
      is_sound = merged.all(a => merged.all(b => a == b or a.until <= b.from or b.until <= a.from))
      expect home.upload(batch).status() == if is_sound { 204 } else { 409 }
      if is_sound { stored = merged.sorted_by(kept => kept.from) }
      expect json.decode<List<Reading>>(ivy.get("{home.path}/readings").json_at("readings"))
        == stored
    }
  })
}
