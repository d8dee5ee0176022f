# millwatch

Matches the peaks in vibration spectra to the mill drive components that could cause them, and ranks
those components in a weekly watch list. SPEC.md has the brief.
