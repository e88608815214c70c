# Launch Week Device Coverage

An HTTP service that invents the next test setup for each tester's phone, so that every pair of game
settings gets tried together.
