expect pack(Fault { subsystem: :boiler, code: 0, severity: :minor }, :idle) == 0x4000
expect pack(Fault { subsystem: :controller, code: 255, severity: :critical }, :descaling) == 0xffff

test "every number with a severity is the key of just one combination" {
  for number in 0..=0xffff {
    key = u16(number)
    match unpack(key) {
      some((fault, phase)) => expect pack(fault, phase) == key
      none => expect key < 0x4000
    }
  }
}
