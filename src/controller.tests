const chip_text = "bank PA 4 3.3V\nbank PB 20 1.8V 3.3V\nroute uart0 tx=PB17:3"

test "the registers are where the README says" {
  expect Register.all.size == register_count
  expect address_of(0, :volt) == 0x0200_0000 and address_of(1, :func3) == 0x0200_003c
}

test "a pin follows its fields, and its neighbors don't" {
  target = Chip.parse(chip_text)
  pin = Pin { bank: 1, number: 17 }
  var controller = Controller.after_reset(target)
  controller.write(0x0200_0020, 1800)
  controller.write(0x0200_0024, 0x2_0000)
  expect controller.millivolts(1) == 1800 and controller.setting(pin) == :off(:floating)
  controller.write(0x0200_002c, 0b1000)
  expect controller.setting(pin) == :off(:down)

  (code, expected) =
    each((0x10, Setting.input(:down)), (0x20, Setting.high), (0x30, Setting.peripheral(3, :down)))
  controller.write(0x0200_0038, u32(code))
  expect controller.setting(pin) == expected
  expect controller.setting(Pin { bank: 1, number: each(1, 16, 18) }) == :off(:floating)
}

test "a write with a mask changes only the bits under it" {
  target = Chip.parse(chip_text)
  var controller = Controller.after_reset(target)
  controller.write(address_of(1, :level), 0b0011)
  controller.write(address_of(1, :level), 0b1100, mask: 0b0110)
  expect controller.images[1][Int(Register.level)] == 0b0101
}

test "a write that breaks the chip's rules faults, and changes nothing" {
  target = Chip.parse(chip_text)
  var controller = Controller.after_reset(target)
  controller.write(address_of(1, :volt), 1800)
  controller.write(address_of(1, :func0), 2)
  before = controller.images

  expect controller.write(each(0, 0x0200_0001, 0x0200_0040), 0) fails :bad_address
  expect controller.write(address_of(0, :volt), 1800) fails :unsupported_voltage
  expect controller.write(address_of(1, :volt), 3300) fails :voltage_changed_under_load
  expect controller.write(address_of(1, :volt), 0) fails :voltage_changed_under_load
  expect controller.write(address_of(0, :pull0), 1) fails :unpowered_bank
  expect controller.write(address_of(1, :level), 1 << 20) fails :missing_pin
  expect controller.write(address_of(1, :pull0), 3) fails :undefined_code
  expect controller.write(address_of(1, :func0), 3) fails :undefined_code
  expect controller.images == before
}
