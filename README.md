# governor

A Stet package that sits between a controller and its process, and trims each command just enough
to keep the predicted outputs within their limits.
