// Which of the top bar's dialogs is open. menu.stet draws them.

pub type Panel = farms | career | rules

pub var current: Panel? = none
pub live is_open = @current is not none

pub fn open(panel: Panel) { @current = panel }

pub fn close() { @current = none }
