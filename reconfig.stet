// Splits a new configuration into changes that can take effect now and changes that must wait for a
// restart, and keeps the running mixture valid.

pub module

import ./schema

pub type Schema<Value: Owned + Copy + Equal> = schema.Schema<Value>
pub type SchemaError = schema.SchemaError
pub type Invalid = schema.Invalid
