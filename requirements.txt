# files: legacy/accession_register.py
