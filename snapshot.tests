// These forge saves, and seal them with a good checksum.
import codec
import random
import ./averages { Line, Network, Plan }
import ./envelope { Version, open, seal }

data Sample { plan: Plan, lines: List<Line>, version: Version = 1 }

// It has every kind of line, on a source whose reach is 1e100 times `factor` times `unit`.
fn sample(factor: F64 = 1.0, unit: F64 = 1.0) -> Sample {
  var plan = Plan()
  source = plan.scaled(plan.scaled(plan.readings(), factor), unit)
  mean = plan.simple(source, 3)
  spread = plan.deviation(source, 3)
  zero = plan.constant(0.0)
  lines: List<Line> = [
    mean,
    spread,
    plan.weighted(mean, 2),
    plan.exponential(source, 2),
    plan.exponential(source, 6),
    plan.adaptive(source, 2),
    plan.sum(mean, zero),
    plan.difference(zero, mean),
    plan.bands(zero, spread, 0.5).lower,
  ]

  _ = (plan.watch(source, mean), plan.watch(mean, source, margin: zero))
  Sample { plan, lines }
}

// It's saved in version 2, once one of these watches has a side.
fn quiet_sample() -> Sample {
  var chosen = sample()
  (readings, mean) = (chosen.plan.readings(), chosen.lines[0])
  _ = chosen.plan.watch(readings, mean, quiet_time: 3)
  _ = chosen.plan.watch(mean, readings, margin: mean, quiet_time: Int.max_value())
  Sample { ..chosen, version: 2 }
}

fn Sample.after(self, count: Int) -> Network {
  var network = Network(@plan)
  for reading in [1e100, 0.1, -3.0, 8.0, 2.5, 4.0][..count] { network.feed(reading, :final) }
  network
}

fn Sample.expect_harmless(self, body: [u8]) {
  var network = Network.restore(@plan, seal(body, @version)) catch :damaged { return }
  for reading in [1e100, 1e100, -1e100, 0.0, 5e-324, 0.1, 0.1, 0.1] {
    left = @lines.map(line => network.readings_left(line))
    report = network.feed(reading, :final)
    for at, line in @lines {
      expect report.value(line)?.is_finite() == if left[at] <= 1 { some(true) } else { none }
    }

    _ = network.save()
  }
}

test "a forged save with an awkward number anywhere in it is refused or harmless" {
  (factor, unit) = each((1.0, 1.0), (9.9e39, 1.0), (1e-100, 1.0), (1e-100, 5e-324), (0.0, 1.0))
  chosen = sample(factor, unit)
  reach = 1e100 * factor * unit
  sizes = [1.0, 1.0 + 1e-13, 2.5, 4.0, 30.0].flat_map(
    times => [0, 448, 500].map(bits => (times * reach).ldexp(bits))
  ) + [F64.nan(), F64.infinity(), F64.max_value(), 5e-324, 0.0]
  body = copy open(chosen.after(each(1, 4)).save())
  for at in 0..=body.size - 8 {
    for number in sizes + sizes.map(size => -size) {
      chosen.expect_harmless(concat([body[..at], number.bits().le_bytes(), body[at + 8..]]))
    }
  }
}

test "so is one with a few bytes changed, dropped or added" (seed: u32) {
  var rng = random.new(seed)
  chosen = each(sample(), quiet_sample())
  save = chosen.after(rng.below(7)).save()
  for _ in 0..100 {
    var body = copy open(save)
    for _ in 0..=rng.below(3) {
      at = rng.below(body.size)
      match rng.below(8) {
        0 => _ = body.remove(at)
        1 => body.insert(at, u8(rng.below(256)))
        2 => body[at] = u8(rng.below(256))
        else => body[at] ^= u8(1 << rng.below(8))
      }
    }

    chosen.expect_harmless(body)
  }
}

fn snapshot_of(network: Network) -> Snapshot { Snapshot.open(network.save()) }

test "so is one whose lines have the progress of other lines, or of other times" (seed: u32) {
  var rng = random.new(seed)
  chosen = sample()
  times = List.filled_by(7, count => snapshot_of(chosen.after(count)))
  pool = times.flat_map(snapshot => snapshot.lines.values())
  for _ in 0..30 {
    var forged = copy times[rng.below(7)]
    for _ in 0..=rng.below(3) {
      memory = pool[rng.below(pool.size)].memory
      at = rng.below(forged.lines.size)
      forged.lines.value_at(at) = Progress { is_warm: rng.chance(0.5), memory }
    }

    chosen.expect_harmless(open(forged.sealed()))
  }
}

test "a forged count can't overflow at a reading" {
  chosen = sample()
  final_count = each(0, 1 << 55, Size.largest() - 1, Size.largest())
  chosen.expect_harmless(open(Snapshot { ..snapshot_of(chosen.after(4)), final_count }.sealed()))
}

test "a forged save can't keep a watch quiet for longer than its quiet time" {
  chosen = quiet_sample()
  var forged = snapshot_of(chosen.after(4))
  forged.quiet_watches.value_at(0).quiet_left = 3
  _ = Network.restore(chosen.plan, forged.sealed())
  forged.quiet_watches.value_at(0).quiet_left = each(4, Int.max_value())
  expect Network.restore(chosen.plan, forged.sealed()) fails :damaged
}

test "a quiet watch that's forged with no quiet time is left out, and not taken for another" {
  chosen = sample()
  network = chosen.after(4)
  var forged = snapshot_of(network)
  for watched, side in copy forged.sides {
    forged.quiet_watches[(watched, 0)] = Standing {
      side: if side is :up { :down } else { :up },
      quiet_left: 0,
    }
  }

  restored = Network.restore(chosen.plan, forged.sealed())
  expect restored.left_out.watches == 2 and restored.save() == network.save()
}

test "a save keeps within its size, even with a starting sum that has digits at every size" {
  var plan = Plan()
  for period in 1_000..1_100 { _ = plan.exponential(plan.readings(), period) }
  var network = Network(plan)
  for bits in -1074..=331 by 3 { network.feed(F64(1.0).ldexp(bits), :final) }
  expect network.save().size <= 100 * 1_000
  expect Network(Plan()).save().size <= 1_000
}

// Users hold saves like this one, so it has to go on being read.
const version_1 = [
  "a7415653b1a971eb0100000096010000000000008322b9b5c7d8c7046483fc0188450aeb0203e0c0634883fc018845",
  "0aeb030205c0ac84781cc03b9f8247751fd7e001c2ee9d001f000000000000f03f8247751fd7e001c2ee9d011f0000",
  "00000000f03f8247751fd7e001c2460302c11996038247751fd7c1af16f10200000000000008c00000000000002040",
  "01c2460302c12c65038247751fd7c1af16f10200000000000008c0000000000000204001c1b4ec008247751fd7e001",
  "c2460303c1dd98028247751fd7c1af16f101333333333333fb3f01c2460302c1e847028247751fd7c132a382d02520",
  "84e2000000000000605fe28d1fbd767d41b07301c2460302c1e847068247751fd7c229cb01f1037dc39425ad49b254",
  "6666666666661440000000000000ba3c00c2460302c38c3f0202181e8247751fd7c27a39f10200000000000008c000",
  "0000000000204082d0252084e20000000000000000e2e016516f1d410c5f01c2e6e703058247751fd7e001c2cd8405",
  "038247751fd7e001c3d32d051f000000000000e0bf048247751fd7e001c3d32d051f000000000000e03f048247751f",
  "d7e001",
]

test "a save is the same bytes in every process, and in every build of this version" {
  chosen = sample()
  save = codec.from_hex(version_1.join("")) else panic("it's written in hex")
  expect codec.hex(chosen.after(4).save()) == codec.hex(save)
  expect Network.restore(chosen.plan, save).save() == save
}
