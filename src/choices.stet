// A list of yeses and noes that takes the same short time to copy, however long it is. The search
// copies tens of millions of them.

// The latest answers are the binary digits that follow a leading 1.
type Digits = Int where it >= 1

const full = 1 << 61

pub type Choices { earlier: Frozen<Choices>? = none, latest: Digits = 1 }

pub fn Choices.new() -> Choices { Choices {} }

pub fn Choices.plus(self, is_taken: Bool) -> Choices {
  digit = if is_taken { 1 } else { 0 }
  if @latest >= full {
    return Choices { earlier: Frozen.of(self), latest: 2 + digit }
  }

  Choices { earlier: @earlier, latest: @latest * 2 + digit }
}

// oldest first
pub fn Choices.list(self) -> List<Bool> {
  if @earlier is some(earlier) { earlier.value.list() + unpack(@latest) } else { unpack(@latest) }
}

fn unpack(digits: Digits) -> List<Bool> {
  claim terminates

  if digits == 1 { [] } else { unpack(digits / 2) + [digits % 2 == 1] }
}

test "choices read back in order, however many there are" (noes: List<u8>) {
  var choices = Choices(), plain = List<Bool>()
  for at in 0..200 {
    expect choices.list() == plain
    is_taken = not noes.has(u8(at))
    choices = choices.plus(is_taken)
    plain.push(is_taken)
  }
}
