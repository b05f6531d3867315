// The state that all connections share. A change runs on a draft, so if it's refused or panics,
// the state stays as it was and the other connections carry on.
import shared_state { SharedState }
import ./rack { Rack }

pub shared port Shared = SharedState<Lab>

pub type Lab { pub rack: Rack }

pub fn new() -> SharedState<Lab> { shared_state.new(Lab { rack: Rack() }) }
