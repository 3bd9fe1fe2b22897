// How long a declined ask bars its item from being proposed or asked for, for that occasion.
part of access

// Every ask starts as `for_good`, which is what declining it without having promised means.
type Bar = for_good | until_changed | lifted
Bar is Row

// A promise may be taken back only for a delay, so that bar lasts until the offer's timing changes.
pub fn bar_until_changed(household: Household, ask_id: Int) -> sql.Statement {
  "update {own_asks(household)} set bar_if_declined = {Bar.until_changed} where id = {ask_id}"
}

// Send this when an offer's timing changes. It lifts those bars for every occasion at once.
pub fn lift_bars(household: Household, offer_id: Uuid) -> sql.Statement {
  """
    update {own_asks(household)} set bar_if_declined = {Bar.lifted}
    where offer_id = {offer_id} and bar_if_declined = {Bar.until_changed}
    """
}

// The declined asks that still bar their items from this occasion.
fn barring_asks(elder: InCharge) -> sql.Rows<Asks> {
  asks_by(elder).where("status = 'declined' and bar_if_declined <> {Bar.lifted}").read_only()
}
