// Why a request was refused. A refused request changes nothing, though it may use its number up.
import ./cargo { Name, Placement, Spot }

pub type Refusal =
  | bad_arguments
  | bad_name
  | bad_weight
  | old_number(highest: Int, was_refused: Bool)
  | unknown_compartment(Name)
  | unknown_position(Spot)
  | closed(compartment: Name)
  | not_supervisor
  | already_aboard(piece: Name, known: Placement)
  | not_aboard(piece: Name)
  | elsewhere(piece: Name, known: Placement)
  | not_planned(piece: Name)
  | no_room(spot: Spot, kg: Int, limit: Int)
  | too_high(spot: Spot, highest: Int)
  | too_many_planned
  | too_many_unplanned
  | too_many_revisions
  | unknown_order(number: Int)
  | order_ended(number: Int)
  | order_taken(number: Int, team: Text)
