// The patterns that a piece can follow.
import json { Json }

// A pattern works two stitches into one, once in every `spacing` stitches.
pub table Pattern | spacing: Int | title: Str {
  brain           | 1            | "Brain coral"
  cauliflower     | 2            | "Cauliflower coral"
  lettuce         | 3            | "Lettuce coral"
  carnation       | 5            | "Carnation coral"
  trumpet         | 8            | "Trumpet coral"
}

pub Pattern is Json
