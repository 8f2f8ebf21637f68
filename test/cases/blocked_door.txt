No plan fits, however small the fixtures and the chair. Check that nothing blocks the door.
