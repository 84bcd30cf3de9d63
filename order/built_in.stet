// Keeps callers from making a type of their own a Half or a Rank.
//
// The sorts rebuild values from their bits, and ranking keeps counts and bit patterns in ranks. A
// type that held more than its bits, or less than it was given, would silently get wrong answers.

import half { BF16, F16 }

// Code outside this folder can't name this trait, so it can't make a type meet it.
internal trait BuiltIn: Plain {
  // Nothing calls this. Unless a member returns Self, a type that narrows one of those below with a
  // `where` meets the trait as its parent does.
  itself(self) -> Self uses nothing { self }
}

pub F16 is BuiltIn
pub BF16 is BuiltIn
pub u32 is BuiltIn
pub Int is BuiltIn
