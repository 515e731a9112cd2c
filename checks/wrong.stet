// The failure that ends a check.
pub data Wrong { what: Text }
