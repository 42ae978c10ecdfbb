# Cross-connect map service

An HTTP service that stores the add, drop and through mappings of transmission rings.
