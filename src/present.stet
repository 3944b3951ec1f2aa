// A chamber's seats against those that the regions hold today.
import ./allocation { Share }
import ./census { Region }

// The seats that it's sure of, less its present ones. It's none if there are no present seats.
pub fn net_gain(region: Region, share: Share) -> Int? { share.seats - try region.present }
