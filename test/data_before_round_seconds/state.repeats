L9ณs*ฯกนัMp&$Gcฏหüะ1.Uซ๎ภฯ1: