// A list of yeses and noes that's only two numbers to copy, however long it is. The search copies
// tens of millions of them.

// Answers are the binary digits that follow a leading 1.
pub type Digits = Int where it >= 1

// After this many answers, the choices have to be shelved.
pub const answers_per_shelving = 60

// The earlier answers are in item number `shelved` of a shelf, counting from 1, or 0 if there are
// none. Sharing them by a counted pointer made a search ten times as slow.
pub data Choices { shelved: Size = 0, latest: Digits = 1 }

pub fn Choices.plus(self, is_taken: Bool) -> Choices {
  Choices { shelved: @shelved, latest: @latest * 2 + if is_taken { 1 } else { 0 } }
}

// Returns the same answers, with room for more.
pub fn Choices.put_on(self, edit shelf: List<Choices>) -> Choices {
  shelf.push(self)
  Choices { shelved: shelf.size }
}

// oldest first
pub fn Choices.list(self, shelf: [Choices]) -> List<Bool> {
  claim result == @answers(shelf)

  if @shelved == 0 { return unpack(@latest) }

  // allow(may-not-terminate): Each call has less of the shelf, and 60 answers fewer.
  shelf[@shelved - 1].list(shelf[..@shelved - 1]) + unpack(@latest)
}

fn unpack(digits: Digits) -> List<Bool> {
  claim result == digits_of(digits)

  // allow(may-not-terminate): Each call drops one of at most 63 digits.
  if digits == 1 { [] } else { unpack(digits / 2) + [digits % 2 == 1] }
}

// ## What the claims mean

pub spec fn Choices.answers(self, shelf: [Choices]) -> [Bool] {
  decreases shelf.size

  if not (0 < @shelved <= shelf.size) { return digits_of(@latest) }
  shelf[@shelved - 1].answers(shelf[..@shelved - 1]) + digits_of(@latest)
}

spec fn digits_of(digits: Int) -> [Bool] {
  if digits <= 1 { [] } else { digits_of(digits / 2) + [digits % 2 == 1] }
}

pub spec fn Choices.is_after(self, before: Choices, is_taken: Bool) -> Bool {
  @shelved == before.shelved and @latest == before.latest * 2 + if is_taken { 1 } else { 0 }
}

pub proof fn adds_an_answer(after: Choices, before: Choices, is_taken: Bool, shelf: [Choices]) {
  require after.is_after(before, is_taken)
  claim after.answers(shelf) == before.answers(shelf) + [is_taken]
}

pub proof fn shelving_keeps_answers(
  after: Choices,
  shelf: [Choices],
  before: Choices,
  old_shelf: [Choices],
) {
  require before.shelved <= old_shelf.size < after.shelved <= shelf.size and after.latest == 1
  require shelf[..old_shelf.size] == old_shelf and shelf[after.shelved - 1] == before
  claim after.answers(shelf) == before.answers(old_shelf)

  if before.shelved > 0 {
    prove shelf[..after.shelved - 1][..before.shelved - 1] == old_shelf[..before.shelved - 1]
  }
}

test "choices read back in order, however many there are" (noes: List<u8>) {
  var choices = Choices {}, shelf = List<Choices>(), plain = List<Bool>()
  for at in 1..200 {
    expect choices.list(shelf) == plain
    is_taken = not noes.has(u8(at))
    choices = choices.plus(is_taken)
    plain.push(is_taken)
    if at % answers_per_shelving == 0 { choices = choices.put_on(edit shelf) }
  }
}
