# reconfig
Splits a new configuration into changes that can take effect now and changes that must wait for a restart, and keeps the running mixture valid.
