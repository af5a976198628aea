// Whether the canvas is painted. A real page always paints it, but that needs Chromium and is slow
// without a GPU, so the tests that aren't about the picture turn it off.
pub port Painting {
  is_on() -> Bool
}

pub data Painted {}

pub Painted is Painting {
  fn is_on(self) -> Bool { true }
}

pub data Unpainted {}

pub Unpainted is Painting {
  fn is_on(self) -> Bool { false }
}
