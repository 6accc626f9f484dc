Zâ<3xüŸ;ì¦oyŒõŠF,[7Ž$±Y@–åÃ©µ~tÝ