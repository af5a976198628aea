// The whole picture, from the back to the front.
import browser
import ../rules/game { Game }
import ./easel { Easel }
import ./folds { Folds }
import ./garden { Garden }
import ./marks { Angle }
import ./sea { Frame, ease }
import ./subject { Subject }
import ./worksite { Worksite }

pub type Scene { folds: Folds, easel: Easel, garden: Garden, worksite: Worksite, closeness: F64 }

// What the player is looking at. With `shows_reef`, the piece makes way for the reef.
pub data Outlook { angle: Angle, shows_reef: Bool, pixel_ratio: F64 }

pub fn Scene.new(subject: Subject) -> Scene {
  folds = Folds()
  Scene {
    easel: Easel(subject, folds),
    folds,
    garden: Garden(),
    worksite: Worksite(),
    closeness: 0.0,
  }
}

// Moves everything on by `seconds`.
pub fn Scene.update(
  edit self,
  frame: Frame,
  game: Game,
  subject: Subject,
  outlook: Outlook,
  seconds: F64,
) {
  ease(edit @closeness, if outlook.shows_reef { 1.0 } else { 0.0 }, seconds)
  @garden.update(game.reef, @folds, seconds)
  if not outlook.shows_reef {
    @easel.show(subject, @folds)
    @easel.update(frame, seconds, outlook.angle, outlook.pixel_ratio)
  }

  if game.bench is some(bench) { @worksite.update(bench, @easel.working_point(), seconds) }
}

pub fn Scene.draw(self, pen: CanvasRenderingContext2D, frame: Frame, game: Game) {
  sea.draw_water(pen, frame)
  @garden.draw(pen, frame, game.reef, @closeness)
  sea.draw_haze(pen, frame, 1.0 - @closeness)
  sea.draw_sand(pen, frame)
  if @closeness > 0.95 { return }

  pen.save()
  pen.global_alpha = 1.0 - @closeness
  if game.bench is some(bench) { @worksite.draw_yarn(pen, frame, bench, game.colorway) }
  @easel.draw(pen, frame)
  if game.bench is some(bench) { @worksite.draw(pen, frame, bench) }
  pen.restore()
}
