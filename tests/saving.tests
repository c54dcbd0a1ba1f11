// The spacing is saved by angle, so that the index can line it up again.
import tachometer { Settings }
import ./signals { CounterRig, Rig }
import ./wheels { is_spaced_as, saved, scaled, spin, uneven }

const settings = Settings { counts_per_turn: 8 }

test "what's learned is saved by angle, once there is one" {
  var rig = Rig.new(settings)
  spin(edit rig, uneven, 24, 10ms)
  expect rig.encoder.save_spacing() is none

  spin(edit rig, uneven, 3, 10ms)
  rig.encoder.index_pulse()
  expect is_spaced_as(rig.encoder.save_spacing(), saved)
  expect is_spaced_as(rig.encoder.spacing(), uneven)
}

test "a counter saves from its latched count, whichever way it has turned" {
  way = each(1, -1)
  var rig = CounterRig.new(settings)
  rig.encoder.index_pulse(3)
  expect rig.encoder.save_spacing() is none

  for _ in 0..each(17..25) {
    rig.watched_jump(way, after: scaled(10ms, uneven[rig.shaft.floor_mod(8)]))
  }

  expect is_spaced_as(rig.encoder.save_spacing(), saved)
}

test "what's learned after counts were lost is saved for the true angles" {
  var rig = Rig.new(settings)
  spin(edit rig, uneven, 3, 10ms)
  rig.encoder.index_pulse()
  rig.jump(2, after: 10ms)
  spin(edit rig, uneven, 22, 10ms)
  expect rig.encoder.spacing() is not none and rig.encoder.save_spacing() is none

  expect rig.encoder.index_pulse() == 2
  spin(edit rig, uneven, 17, 10ms)
  expect is_spaced_as(rig.encoder.save_spacing(), saved)
}

test "nothing is saved or loaded if the index doesn't pick out one mark" {
  var rig = Rig.new(Settings { ..settings, index_tolerance: 1 })
  rig.encoder.index_pulse()
  rig.turn(15, 10ms)
  rig.encoder.rehome()
  rig.encoder.index_pulse()
  rig.turn(25, 10ms)
  expect rig.encoder.spacing() is not none and rig.encoder.save_spacing() is none
  expect rig.encoder.load_spacing(each([1.0; 8], [0.0; 8])) fails :inexact_index
}
