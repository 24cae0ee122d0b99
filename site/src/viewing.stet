// What the person is looking at. None of this is saved.

pub var customer_id: Int? = none

pub fn open_customer(id: Int) { @customer_id = id }

pub fn close_customer() { @customer_id = none }
