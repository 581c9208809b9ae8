# reconcile
A Stet package that resolves several kinds of linked record together, so that merging two papers
strengthens the case for merging their venues.
