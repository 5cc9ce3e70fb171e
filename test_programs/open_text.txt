tea matched; Cup filler; Pot opened
