// What the player is told when a line is refused. The other modules only say which refusal it is.
import ./commands { Mistake, Name }
import ./drawing
import ./game
import ./kitchen
import ./screens { money }
import ./shapes { Spot }
import ./sheet
import ./shelf { LoadFailure, SaveFailure }

pub const quit_warning = "This season isn't saved. Type save NAME, or quit again."
pub const load_warning = "This season isn't saved. Type save NAME first."
pub const unreadable_folder = "The seasons folder can't be read."

pub table of_line(mistake: Mistake) -> Str {
  :unknown_command => "I don't know that command. Type help for the list."
  :extra_words     => "That's more words than the command takes. Type help to see how it goes."
  :stamp_usage     => "Name a shape, a square and maybe a turn, as in: stamp star d2 left"
  :shape           => "The cutters are square, moon, star, rabbit and swan."
  :spot            => "Name a square by its column and row, as in d2."
  :turn            => "A cutter can point up, right, down or left."
  :amount          => "An amount of dough is a number of squares, from 1 to 64."
  :letter          => "Name a cut by its letter, as in: lift B"
  :name            => "A name is 1 to 20 letters, digits or hyphens, as in: save ann"
}

pub fn of_game(refusal: game.Refusal) -> Text {
  match refusal {
    :no_cutter(shape) => "You don't have that cutter. To get it, type: buy {shape.name}"
    :has_cutter(shape) => "You already have the {shape.name} cutter."
    :cant_afford(shape) => "The {shape.name} cutter costs {money(shape.cutter_cents)}, in cash."
    :no_gap => "Your apprentice can't find a gap that's big enough."
    :out_of_hours(:friday) => "There's no time left today. Type sleep."
    :out_of_hours(:saturday) => "There's no time left. Type market."
    :market_is_today => "The market is today! Type market when you're ready."
    :market_is_tomorrow => "The market is tomorrow. Type sleep first."
    :season_is_over => "The season is over."
  }
}

pub table of_kitchen(refusal: kitchen.Refusal) -> Str {
  :board_in_use   => "There's a sheet on the board. Bake it first."
  :no_sheet       => "There's no sheet on the board. Roll one out first."
  :too_few_scraps => "There aren't enough scraps in the bowl."
  :too_few_fresh  => "There isn't enough fresh dough. Mix a batch first."
  :sheet_size     => "A sheet takes from 4 to 64 squares of dough."
}

pub fn of_sheet(refusal: sheet.Refusal) -> Text {
  match refusal {
    :hangs_off(spot) => "That would hang off the sheet{at_spot(spot)}."
    :overlaps(spot) => "That would overlap another cookie{at_spot(spot)}."
    :no_such_cut => "There's no such cut to lift."
  }
}

fn at_spot(spot: Spot) -> Text { drawing.spot_name(spot).map(name => " at {name}") else "" }

pub fn of_save(failure: SaveFailure, name: Name) -> Text {
  match failure {
    :name_taken => "There's already a season called {name}."
    :not_written => "Couldn't save {name}."
  }
}

pub fn of_load(failure: LoadFailure, name: Name) -> Text {
  match failure {
    :no_such_season => "There's no season called {name}."
    :unreadable => "The season called {name} can't be read."
  }
}

pub fn finished_season(cents: Int) -> Text { "That season finished with {money(cents)}." }
