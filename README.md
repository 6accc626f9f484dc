# Anonymous Floor Plan Contest

An HTTP service that measures sealed architectural entries against a competition's room
requirements, and keeps their authors hidden until the jury has signed its ranking.
