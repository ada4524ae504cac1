// Why a request was refused. A refused request changes nothing.
import ./cargo { Name }

pub type Refusal = bad_arguments | bad_name | bad_weight | unknown_compartment(Name)
