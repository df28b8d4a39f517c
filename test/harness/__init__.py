"""What the scripts in test/ and slow/ share. Nothing here is a check."""
