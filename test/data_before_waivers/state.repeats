Ž‰#€Hô%¼…ßÿMRŠÃqu—g	BÃäXíŽ74KGP