// Keeps callers from making a type of their own a Half or a Rank.
//
// The sorts rebuild values from their bits, and ranking keeps counts and bit patterns in ranks. A
// type that held more than its bits, or less than it was given, would silently get wrong answers.

import half { BF16, F16 }

// Code outside this folder can't name this trait, so it can't make a type meet it.
internal trait BuiltIn {}

pub F16 is BuiltIn
pub BF16 is BuiltIn
pub u32 is BuiltIn
pub Int is BuiltIn
