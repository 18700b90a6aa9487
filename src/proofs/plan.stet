// Why a whole plan keeps its promises. The pins are first followed through the plan without its
// writes to the supplies, and those are then shown to make no difference to them.
part of sequence

proof fn plan_is_clean(
  wires: [Wire],
  powers_down: Bool,
  booted: [Image],
  sleep: Switch,
  wake: Switch,
  power: PowerWrites,
  whole: Sequences,
) {
  spec plain = Sequences { boot: whole.boot, sleep: sleep.writes, wake: wake.writes }
  spec plans = PowerDown { is_wanted: powers_down, plain, off: power.off, on: power.on, whole }

  require sleep.images.size == booted.size, wake.images.size == booted.size
  require is_boot(wires, booted, whole.boot)
  require is_switch(wires, :booted, :asleep, sleep), is_switch(wires, :asleep, :woken, wake)
  require plans.treats_all(wires, booted)

  claim whole.boots_cleanly(wires)
  claim whole.holds_steady_pins(wires)
  claim whole.switches_other_pins(wires, powers_down)
  claim whole.switches_idle_banks(wires, powers_down)
  claim whole.leaves_spare_pins_alone(wires, booted.size)
  claim every bank in 0..booted.size { sleep_repeats(bank, whole) }

  boot_is_clean(wires, booted, plain.boot)
  steady_pins_hold_still(wires, :booted, :asleep, sleep)
  steady_pins_hold_still(wires, :asleep, :woken, wake)
  every_round_is_clean(wires, booted, sleep, wake, plain)
  second_sleep_repeats(wires, booted, sleep, wake, plain)

  idle_banks_are_switched(plans, wires, booted)
  pins_are_still_clean(plans, wires, booted)
  spare_pins_are_still_left_alone(plans, wires, booted)
  second_sleep_still_repeats(plans, wires, booted)
}
