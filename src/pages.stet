// The query of a route that gives a page of `items`.
