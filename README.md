# infinitesimal
An ordered number type with infinitely small and infinitely large parts, as a Stet package.
