# dirty_fields
Tracks which parts of a nested record differ from what was last saved, and stays correct when editing continues while a save is in flight.
