# Ownership Change Experience Transfer

An HTTP service that records who bought, merged, split or reopened a business, and works out whose payroll and loss experience each business carries.
