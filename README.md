# Marks Worth a Second Look

An exam marking queue that spends second markings only where they could change a student's class.
