// The files that several of the tests in this folder run.

pub const chip_text = """
  bank PA 4 1.8V 3.3V
  bank PB 2 3.3V
  route uart0 tx=PA0:3 rx=PA1:3
  route uart0 tx=PB0:4 rx=PB1:4
  route i2c0 scl=PA0:4 sda=PA1:4

  """

pub const board_text = """
  request console uart0 3.3V
    signal tx sleep=high
    signal rx run=on+up
  request sensor i2c0 1.8V
    signal scl run=on+up sleep=off

  """

pub const revision_chip = """
  bank PA 4 3.3V
  bank PB 4 1.8V 3.3V
  route uart0 tx=PA0:3 rx=PA1:3
  route uart0 tx=PB0:3 rx=PB1:3
  route pwm0 out=PA0:4,PA3:4

  """

pub const first_revision = """
  PIN  VOLTS  SIGNAL      RUNNING      SLEEPING
  PA0  3.3V   console.tx  uart0.tx     high
  PA1  3.3V   console.rx  uart0.rx+up  same
  PA3  3.3V   panel.led   high         low

  boot (reset to running): 4 writes
    0x02000000 = 0x00000ce4  PA.VOLT
    0x02000004 = 0x00000009  PA.LEVEL
    0x02000008 = 0x00000004  PA.PULL0
    0x02000010 = 0x00002033  PA.FUNC0

  sleep (running to sleeping): 2 writes
    0x02000004 = 0x00000000 mask 0x00000008  PA.LEVEL
    0x02000010 = 0x00000002 mask 0x0000000f  PA.FUNC0

  wake (sleeping to running): 2 writes
    0x02000004 = 0x00000008 mask 0x00000008  PA.LEVEL
    0x02000010 = 0x00000003 mask 0x0000000f  PA.FUNC0

  Replayed on the simulated controller: 2 pins switched cleanly, and 1 held still.

  """

pub const lx100: [u8] = embed "../../examples/lx100.chip"
pub const sensor: [u8] = embed "../../examples/sensor.board"
pub const sensor_b: [u8] = embed "../../examples/sensor_b.board"
pub const trailcam: [u8] = embed "../../examples/trailcam.board"
pub const doorbell: [u8] = embed "../../examples/doorbell.board"
