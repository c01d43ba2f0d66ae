// Why a request was refused. The client gets the case's name.
pub type Refusal =
  | unknown     // The line isn't a command, or has the wrong number of words.
  | bad         // A value is malformed or out of range.
  | token       // The token is wrong.
  | denied      // The client hasn't signed in as the kind of sender that this takes.
  | future      // The time hasn't come yet.
  | expired     // The time is too long ago to be of use.
  | jump        // The level is too far from the gauge's neighboring reports.
  | no_gauge    // The position is too far from every gauge.
  | unmeasured  // No usable soundings cover the place, or link the two ends.
  | dry         // Every measured way crosses a bar that's out of the water.
  | shallow     // Every measured way has less water than the boat needs.
  | stale       // Every way that's deep enough has a cell that was last sounded too long ago.
  | no_landing  // There's no landing of that name.
  | full        // The sender's quota, or the server's, is used up.
  | busy        // The server can't do it now, and the client should try again.

// A refusal that says where the trouble is. The client gets the place after the name.
pub data RefusalAt { reason: Refusal, place: Text }
